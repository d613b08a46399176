The Salt Road

Reserved     450,000.00
Final award  320,512.61
Advanced     360,000.00
To repay      39,487.39

Local spend            1,726,500.50
Disallowed              -162,000.00
Over the pay cap: ada   -140,000.00
Qualified spend        1,424,500.50
Earned at 22.5%          320,512.61

Minimum spend         met   needs 1,000,000.00, has 1,424,500.50
Resident crew +5%     lost  needs 50% of crew pay to residents, has 110,000.00 of 340,000.00
Rural shooting +2.5%  kept  needs 2 rural days, has 2

Disputed finding  Worth if reversed
F3                        71,225.02  Cleo's lease began too late
F1                        18,000.00  Stage rent after the wrap
F4                        13,500.00  Ada owns the trailer company
F5                             0.00  Shot inside the city limits
All together             109,725.02
