
1186406142 5538 17 2 2889
