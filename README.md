# keylinks

Answers a few keywords with small trees of linked records that together contain them.
