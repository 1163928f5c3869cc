// What the scores in verdict.stet come to.
part of verdict

proof fn scores_only_its_loop(win: Plan) {
  require wins(win)

  claim true_score(win, 1, no_worth) == Int(is_one_loop(win))

  words_keep_their_sizes(win)
}
