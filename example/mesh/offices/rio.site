wan = 198.51.100.8/30
share gateway = wan.address(1)
share lan = 10.6.0.0/16
