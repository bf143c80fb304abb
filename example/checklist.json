{
  "year": 2026,
  "clients": [
    {
      "name": "Ann Lee",
      "folder": "lee",
      "documents": [
        { "name": "W-2 from Acme", "patterns": ["*w2*", "*w-2*"] },
        { "name": "Mortgage interest (1098)", "patterns": ["*1098*", "*mortgage*"] }
      ],
      "accounts": [
        { "name": "Chase checking", "patterns": ["*chase*"] },
        { "name": "Visa", "patterns": ["*visa*"], "from": "2026-11-01", "closes": "monthly" }
      ]
    },
    {
      "name": "Ben Okafor",
      "folder": "okafor",
      "documents": [
        { "name": "Bank interest (1099-INT)", "patterns": ["*1099*"] },
        { "name": "Dividends from Fidelity", "patterns": ["*fidelity*"] }
      ]
    }
  ]
}
