wan = 198.51.100.0/30
share gateway = wan.address(1)
share lan = 10.4.0.0/16
