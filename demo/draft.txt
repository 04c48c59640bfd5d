The Customer shall pay each undisputed invoice in full within ninety (90)
days of the date on which the Goods are delivered.
No interest accrues on late payments.

Except as this Agreement expressly provides, the Supplier shall
be liable for any indirect or consequential loss.

Either party may end this Agreement at any time
without notice and without payment of any further fee.
