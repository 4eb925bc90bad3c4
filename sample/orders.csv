Order,Name,Email
1001,Ann Lee,ann@lee.example
1002,Ann Lee,ann@lee.example
1003,ANN LEE,ann@lee.example
1004,"Lee, Ann",ann@lee.example
1005,Ann Lee,ann@lee.example
