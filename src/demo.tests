// The files of README.md's example, and the index that the first version made of them.
pub const supply: [u8] = embed "../demo/approved/supply.txt"
pub const trial: [u8] = embed "../demo/approved/trial.txt"
pub const draft: [u8] = embed "../demo/draft.txt"
pub const report: [u8] = embed "../demo/report.txt"
pub const first_format_index: [u8] = embed "../test/first_format.idx"
