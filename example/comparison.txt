== transfer-form: classic (control) or guided (trial)
A setting takes effect at the first launch after it's downloaded.

Customers who took transfer_sent
Among     classic  Acted    Rate  guided  Acted    Rate  Difference    95% interval
assigned        2      1   50.0%       3      3  100.0%       +50.0  -30.3 to +90.3
exposed         2      1   50.0%       2      2  100.0%       +50.0  -39.8 to +89.8
clean           1      1  100.0%       1      1  100.0%         0.0  -75.4 to +75.4

Why customers were mixed
First crossover  classic  guided
new_assignment         1       0
held_back              0       1
