First name,Last name,E-mail,Mobile
JOSE,GARCIA,jose@@acme.example,+44 20 7946 0001
J.,Smith,Smiths@Home.example,+44 20 7946 0002
Ann,Lee,Ann Lee <ANN@lee.example>,07700 900123
