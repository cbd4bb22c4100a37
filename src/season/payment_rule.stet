// The assembly's vote on how the season will be settled.
part of season

pub fn Season.vote_for_rule(edit self, voter: Seat, rule: PaymentRule) {
  claim succeeds == (old @stage() is :assembly)
  claim if succeeds {
    @growers
      == (old @growers).with_item_at(voter, Grower { ..old @growers[voter], rule_vote: rule })
  }

  @check_running()
  if @stage() is not :assembly { fail Refusal.rule_decided }
  @growers[voter].rule_vote = rule
}

fn Season.leading_rule(self) -> PaymentRule {
  claim every other: PaymentRule {
    @growers.count(grower => grower.rule_vote == other)
      <= @growers.count(grower => grower.rule_vote == result)
  }

  votes = @growers.filter_map(grower => grower.rule_vote)
  prove every rule: PaymentRule {
    votes.count_of(rule) == @growers.count(grower => grower.rule_vote == rule)
  } by {
    each_vote_counts(@growers, rule)
  }

  voting.winner(PaymentRule.all, votes) else panic("there are rules to choose from")
}

proof fn each_vote_counts(growers: [Grower], rule: PaymentRule) {
  claim growers.filter_map(grower => grower.rule_vote).count_of(rule)
    == growers.count(grower => grower.rule_vote == rule)
}
