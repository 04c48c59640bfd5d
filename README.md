# Unfamiliar Wording Finder

Marks which stretches of a draft contract have been approved before, and which are new.
