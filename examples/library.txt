# A new roof for the library
public: 12,000

Acme Tools: match 50% of others up to 10,000
Birch Trust: match 25% of others
Cedar Bank: match 1/3 of public + Birch Trust up to 8,000
Dana Wu: give 5,000 once total passes 30,000
Elm Fund: give 10,000 once total reaches 42,500
