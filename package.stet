stet 56 sha384:658c0ceddce032c2ec93ad0d6c2df790ca35b82e3f3ce2910de0543e517042ed50e513aa28f6096ac7d51be6bb79e9c1

// The sites that the page may load from or send to. It checks each address against this as it runs (stet doc NEEDS, Pages).
limits site
  may connect to self

  // Code that can play a copy of a game, or rebuild one from moves of its own, can see the rolls to
  // come. So can code that runs the generator itself. Views and the shading may do none of these.
  only site/src/diary, site/src/understudy may use site/src/game.Game.play
  only site/src/diary may use site/src/game.rebuild
  only site/src/concerts may use site/src/diary.Diary.play, site/src/diary.Diary.concert
  only site/src/results may use site/src/understudy.stet
  only site/src/game, site/src/forecast may use random

  // Code that can decode a diary can make up its moves.
  only site/src/diary, site/src/game may use json.decode, json.try_decode

ui site/
