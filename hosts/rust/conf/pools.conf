[pool web]
server = 10.0.0.1:80
server = 10.0.0.2:80

[pool payments]
server = 10.0.1.1:443
