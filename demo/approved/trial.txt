During the trial, the Customer may return the Goods
without notice and without payment of any further fee.
