hostname = "fw-oslo"
lan = 10.4.0.0/16
dns = [lan.address(10), 9.9.9.9]
vlans = [
  {id = 2, name = "staff"},
  {id = 20, name = "guest"},
]
