// What the commentators have to say. Marjorie calls the play, and Desmond remembers.
import ../rules/dough { Verdict }
import ../rules/nights { Night }
import ../rules/roll { Struck }

pub data Exchange { marjorie: Text, desmond: Text }

pub fn Exchange.new(marjorie: Str, desmond: Str) -> Exchange { Exchange { marjorie, desmond } }

pub fn preview(night: Night) -> Exchange {
  match night {
    :monday => Exchange(
      "It’s the bakery’s final week, and the alarm clock has been packed. The starter, forty years old, must wake her itself.",
      "One slow push is all it gets. The lid tips off, rolls to the copper pan, and has her up just as the dough peaks. In theory.",
    )
    :tuesday => Exchange(
      "The rug has gone, and one of the boards. There’s a wall of cardboard where the fairway used to be.",
      "And the oven’s cooling, so the dough is slower. More coins, Marjorie. More coins, more curl.",
    )
    :wednesday => Exchange(
      "They took the table today, and a rolling pin with it. The only way round is a left turn.",
      "And this lid has never turned left of its own accord in its life.",
    )
    :thursday => Exchange(
      "No sacks, no tea towel, and she has dragged her chair clean across the room.",
      "A chicane. I haven’t seen one since the plumber left his bag out in ninety-six.",
    )
    :friday => Exchange(
      "The mixer has gone, and all but one of the spoons. They have packed right around the bowl.",
      "So it must set off in entirely the wrong direction. Many of the great careers did.",
    )
    :saturday => Exchange(
      "One spoon, one board, one pin. With the dresser gone, you can hear the echo.",
      "Corner to corner. At its age. I shall be watching through my fingers.",
    )
    :sunday => Exchange(
      "The last night. She has set the bowl down right beside her chair. She didn’t say why.",
      "With the pan on her other side. It will have to go all the way round the old place, one more time.",
    )
  }
}

pub const memories: List<Text> = [
  "I’m reminded of the rye of eighty-nine. Nine hours, and it never moved. We were on the edge of our seats.",
  "People forget the winter rye of ninety-four. Frost on the inside of the glass, and still it doubled.",
  "My father took me to see the great caraway rye. I sat on his shoulders. I saw a bubble.",
  "They said it was finished after the spelt years. Then came three rye seasons back to back, unbeaten.",
  "You don’t see that patience in the young yeasts. Straight out of the sachet, and they want it all in an hour.",
  "The dark rye of two thousand and three lifted a dictionary, Marjorie. Concise, but even so.",
  "It spent one whole August forgotten in the fridge, and came back to the finest rye season I ever saw.",
  "I think of the power-cut rye. By candlelight. She sang to it, and I’ve always felt that should have counted.",
  "It has lost a yard of pace since the rye seasons. But it reads a kitchen better than anyone.",
  "The wedding rye of ninety-one, of course, peaked during the vows. She left the church. Quite rightly.",
  "Fourteen thousand feeds, and never once has it mentioned the pumpernickel final. That’s class.",
]

pub const rim_remarks: List<Text> = [
  "I’d ask viewers at home not to breathe.",
  "Look at that gluten. Forty years old, and not an ounce of slack.",
  "All from the shoulders, you see. If it had shoulders.",
  "You could hear a poppy seed drop.",
]

pub table calls(struck: Struck) -> List<Text> {
  :utensil(:spoon) => ["Into the spoon…", "Scooped, and down the handle…", "Oh, lovely spoonwork…"]
  :utensil(:board) => ["Off the board…", "Middle of the board…", "Crisply, off the beech…"]
  :utensil(:pin)   => ["Over the pin, and away…", "A kick from the pin…"]
  :utensil(:towel) => ["Onto the linen…", "Checked by the tea towel…"]
  :fixture(:pan)   => ["The pan!", "And there’s the copper!"]
  :fixture(:cat)   => ["Oh, dear. It’s found the cat."]
  :fixture(thing)  => ["Into the {thing.label}…", "It’s caught the {thing.label}…"]
}

pub fn review(night: Night, verdict: Verdict) -> Exchange {
  match verdict {
    :early => Exchange(
      "Small, pale and tight in the crumb. It had more to give, and no time to give it.",
      "It will make somebody a very good doorstop. And they are moving house.",
    )
    :late => Exchange(
      "It rose, it waited, and it sat back down. Flat, grey, and rather sour.",
      "One could call it a focaccia. But one would know, Marjorie. One would know.",
    )
    :peak => Exchange(
      "Tall, open in the crumb, and just look at that ear. You can hear the crust singing.",
      tribute(night),
    )
  }
}

table tribute(night: Night) -> Str {
  :monday    => "She thinks she woke by herself. It would never dream of telling her."
  :tuesday   => "That one’s for the postman. Thirty years, and he has never had to ask."
  :wednesday => "Shaped on top of a box marked TINS, and you would never know."
  :thursday  => "There’s a queue outside, you know. Word has got round about Sunday."
  :friday    => "Mixed by hand, like the very first one. I had something in my eye then, too."
  :saturday  => "One more, old friend. Just the one more."
  :sunday    => "She isn’t selling this one. She has sat down on a box, and she’s buttering the end."
}
