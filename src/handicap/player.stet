// A player, with the cards and overrides that the club has accepted under their name.
import ./card { Card }
import ./committee { Overrides }

pub data Player { name: Text, cards: List<Card> = [], overrides: Overrides = Overrides.new() }
