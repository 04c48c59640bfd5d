The Customer shall pay each undisputed invoice in full within thirty (30)
days of the date on which the Goods are delivered.

Except as this Agreement expressly provides, the Supplier shall not
be liable for any indirect or consequential loss.

Either party may end this Agreement at any time
if the other party commits a material breach of it.
