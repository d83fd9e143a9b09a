# Two rivals each promise to equal everyone else, and neither sets a cap.
public: 1,000

Hatfield: match 100% of others
McCoy: match 100% of others
Town Council: match 50% of others up to 5,000
