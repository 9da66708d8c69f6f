{
  "date": "2027-01-07",
  "products": [
    {
      "sku": "SH-400", "name": "Shampoo Herbal 400 ml", "category": "Shampoo",
      "contents": {"amount": 400, "unit": "ml"},
      "prices": [{"from": "2026-06-01", "price": 89.99}],
      "claims": [{"type": "second_item", "percent": 50}]
    },
    {
      "sku": "SH-1000", "name": "Shampoo Herbal 1 l", "category": "Shampoo",
      "contents": {"amount": 1, "unit": "l"},
      "prices": [{"from": "2026-06-01", "price": 199.00}, {"from": "2026-12-26", "price": 229.00}],
      "claims": [{"type": "percent_off", "percent": 25}],
      "better_value_than": [{"sku": "SH-400"}]
    },
    {
      "sku": "PA-10", "name": "Paracetamol 10 tabletas", "category": "Paracetamol 500 mg",
      "contents": {"amount": 10, "unit": "piece"},
      "prices": [{"from": "2026-03-15", "price": 25.00}]
    },
    {
      "sku": "PA-20", "name": "Paracetamol 20 tabletas", "category": "Paracetamol 500 mg",
      "contents": {"count": 2, "amount": 10, "unit": "piece"},
      "prices": [{"from": "2026-03-15", "price": 49.90}],
      "better_value_than": [{"sku": "PA-10"}]
    }
  ],
  "offers": [
    {"skus": ["SH-400"], "from": "2027-01-02", "terms": {"type": "second_item", "percent": 50}},
    {
      "skus": ["SH-1000"], "from": "2027-01-02", "until": "2027-01-31",
      "terms": {"type": "percent_off", "percent": 25}
    }
  ],
  "groups": [{"name": "Cuidado del cabello", "skus": ["SH-400", "SH-1000"]}]
}
