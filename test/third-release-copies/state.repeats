ŸíÄàt=û‚ÅÔ³ÿ/@¤Ùhf{[Ž¯€Ó¯Ì„\Oib