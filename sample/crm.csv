Name,Email,Phone,Company
José García,jose@acme.example,020 7946 0001,Acme
John Smith,smiths@home.example,020 7946 0002,
Jane Smith,smiths@home.example,020 7946 0002,
Ann Lee,ann@lee.example,,Lee & Co
