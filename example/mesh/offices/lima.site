wan = 198.51.100.4/30
share gateway = wan.address(1)
share lan = 10.5.0.0/16
