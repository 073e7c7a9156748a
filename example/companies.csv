company,currency
Berlin,EUR
Boston,USD
London,GBP
Osaka,JPY
