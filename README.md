# giveaway
A Stet package that works out what a rule table's outcomes and explanations reveal about private
inputs, and picks the most detailed explanation that still keeps them uncertain enough.
