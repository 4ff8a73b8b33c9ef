stet 55 sha384:26ddffcae810c9e652173bd82c143449b901fbec22662ef3d37be99e9c436ea6b13803723d2f2c6d0cbd96cded67af8a

// All that this program may access. If its code needs more, stet check says what to add.
limits src/main.stet
  may run nothing
  may edit $XDG_STATE_HOME/call-the-surf, $HOME/.local/state/call-the-surf
  only src/career_folder, test/game, test/working_folders may use files
  only src/main may use src/career_folder.SavedCareer.open
  only src/app may use src/career_folder.SavedCareer.publish, src/career_folder.SavedCareer.begin_season

  // These keep down the modules that deal a season or play it on. They don't stop a screen from
  // looking ahead through one that may, such as src/record.stet. That none does is only tested.
  only src/main, src/app may use src/app.App.new, src/app.App.resume
  only src/app, src/record may use src/career.Played.replay
  only src/app, src/career may use src/season.Season.new, src/season.Season.publish
  only src/view may use src/app.App.advance, src/app.App.give_up
  only src/main may use src/view.stet
  only src/reveals may use src/season.Season.revealed
  only src/season may use src/coast.draw_coast, src/weather.Morning.draw

  // Before you list a new query of a season here, add it to `queries_keep_secrets`.
  only src/season may use src/season.stet except src/season.Season.new, src/season.Season.publish, src/season.Season.morning, src/season.Season.is_over, src/season.Season.points, src/season.Season.revealed, src/season.Day.evening, src/season.Evening.report, src/season.Evening.points_at, src/season.Evening.points
