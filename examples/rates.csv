country,region,tax_class,from,percent
DE,,standard,2021-01-01,19
DE,,books,2021-01-01,7
FR,,standard,2014-01-01,20
FR,,books,2013-01-01,5.5
