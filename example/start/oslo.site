hostname = "fw-oslo"
lan = 10.4.0.0/16
