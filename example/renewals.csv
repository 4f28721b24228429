policy,rating_date
WC-1,2027-07-01
WC-2,2027-07-01
