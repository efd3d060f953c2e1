// What's left at the address of a banquet that has been forgotten.
import ../rules/banquet { Number }
import ../saved
import ./card { AnotherBanquet, BackToInvitation, Card }
import ./record { Record }

pub view ForgottenCard(number: Number) {
  <Card class="forgotten" title="You've forgotten banquet {number}">
    <p>"It isn't in your record. You've seen its answers, so it can't be played again."</p>
    view links() {
      <BackToInvitation/>
      <AnotherBanquet after={number}/>
    }
    view below() {
      if not saved.ledger.recorded().is_empty() { <Record/> }
    }
  </Card>
}
