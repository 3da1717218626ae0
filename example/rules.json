{
  "networks": {
    "examplecard": {
      "max_bytes": 10000,
      "reasons": {
        "N1": {
          "title": "Goods not received",
          "response_days": 30,
          "sections": ["Order confirmation", "Proof of delivery", "Messages with the customer"],
          "needs_exhibit": ["Proof of delivery"]
        },
        "R1": {
          "title": "Refund not processed",
          "response_days": 20,
          "sections": ["Refund policy", "Proof that the policy was accepted"]
        }
      }
    }
  }
}
