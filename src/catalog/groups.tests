import ../catalog { soaps }

test "a group has each of its products once" {
  expect soaps().read().groups[0].products.map(product => product.sku) == ["B", "A"]
}
