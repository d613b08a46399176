Ground to appeal   Fee   At stake  Findings
F1                0.00  22,000.00  F1
F3                0.00  78,225.02  F3
F4                0.00  16,500.00  F4

Award if won  430,237.63
Fees                0.00
Net gain      109,725.02
Still due      70,237.63

Resident crew +5%  would be won back
