different,row_a,row_b
yes,crm.csv:3,shop.csv:3
