const gateway: Value = :address(Address.at(0x0a04_0001))
const lan: Value = :prefix(Prefix.around(Address.at(0x0a04_0000), 16))

fn vlan(net: Value) -> Value {
  record(Map.of_pairs([("id", Value.number(7)), ("net", net)]))
}

fn with_net() -> Type { :record([Field { name: "net", type: :prefix }]) }

test "an address isn't a prefix, nor the other way round" {
  expect conform(lan, :prefix, "lan") == lan
  expect conform(gateway, :prefix, "lan") fails Mistake {
    message: "lan must be a prefix, but it's the address 10.4.0.1",
  }

  expect conform(lan, :address, "dns") fails Mistake {
    message: "dns must be an address, but it's the prefix 10.4.0.0/16",
  }
}

test "a wrong type is found inside lists and records" {
  expect conform(list([vlan(lan), vlan(gateway)]), :list(with_net()), "vlans") fails Mistake {
    message: "vlans[1].net must be a prefix, but it's the address 10.4.0.1",
  }

  expect conform(record(Map()), with_net(), "vlan") fails Mistake {
    message: "vlan has no field `net`: it's the record \{}",
  }
}

test "fields that weren't declared are dropped" {
  expect conform(list([vlan(lan)]), :list(with_net()), "vlans").written() == `[{net = 10.4.0.0/16}]`
}

test "a checked address keeps its parent" {
  host: Value = :address(Prefix.around(Address.at(0x0a04_0200), 24).last_address())
  hosts = list([record(Map.of_pairs([("ip", host)])), record(Map.of_pairs([("ip", gateway)]))])
  expect conform(host, :address, "host") == host
  expect conform(hosts, :list(:record([Field { name: "ip", type: :address }])), "hosts") == hosts
}

test "text is printed as it is, and quoted in a message" {
  expect Value.text(`a "b" \`).printed() == `a "b" \`
  expect Value.text(`a "b" \`).described() == `the text "a \"b\" \\"`
  expect list([lan]).printed() fails Mistake { message: "can't print the list [10.4.0.0/16]" }
}

test "a large value is abbreviated" {
  expect list(List.filled_by(10, n => Value.number(n))).written()
    == "[0, 1, 2, 3, 4, 5, 6, 7, and 2 more]"
  expect list([list([list([list([lan])])])]).written() == "[[[[...]]]]"
}
