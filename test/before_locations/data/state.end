
388418940 6872 21 2 3005
