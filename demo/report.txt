The Customer shall pay each undisputed invoice in full within⟦1⟧ ⟦NEW: ninety (90)⟧ ⟦WAS: thirty (30)⟧
days of the date on which the Goods are delivered.⟦2⟧
⟦NEW: No interest accrues on late payments.⟧

Except as this Agreement expressly provides, the Supplier shall⟦3⟧ ⟦JOIN, dropped: not⟧
be liable for any indirect or consequential loss.

Either party may end this Agreement at any time⟦4⟧ ⟦JOIN⟧
without notice and without payment of any further fee.⟦5⟧

⟦1⟧ demo/approved/supply.txt:1, 10 words
      after it: thirty (30) days of the date
⟦2⟧ demo/approved/supply.txt:2, 10 words
      before it: invoice in full within thirty (30)
      after it: Except as this Agreement expressly provides,
⟦3⟧ demo/approved/supply.txt:4, 9 words
      before it: on which the Goods are delivered.
      after it: not be liable for any indirect
⟦4⟧ demo/approved/supply.txt:5-7, 17 words
      before it: expressly provides, the Supplier shall not
      after it: if the other party commits a
⟦5⟧ demo/approved/trial.txt:2, 9 words
      before it: the Customer may return the Goods

⟦63 words: 8 new, 2 joins, 0 cuts⟧
