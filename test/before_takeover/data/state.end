
2589592792 5585 19 2 2545
