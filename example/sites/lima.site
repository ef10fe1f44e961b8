# This site has a mistake, to show what a report looks like: a /20 has no room for VLAN 20.
hostname = "fw-lima"
lan = 10.5.0.0/20
dns = [9.9.9.9]
vlans = [
  {id = 2, name = "staff"},
  {id = 20, name = "guest"},
]
