# Giving Tuesday. The public's gifts are in tuesday.csv, apart from the cash box.
public: 40

Acme Tools: match 100% of others, dated 2026-12-01 to 2026-12-01, first 250 per donor, up to 5,000
Birch Trust: give 1,000 once donors reach 4
