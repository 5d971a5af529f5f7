// What a newcomer sees until the manager assigns them to an apartment.
import icons { Icon }
import ../../src/homes
import ./layout { Field }

pub view WaitingRoom() {
  live claimed = Server.homes.my_claim()

  <title>"Almost there"</title>
  <div class="card stack sign-in">
    <span class="medallion"><Icon name={icons.key_round}/></span>
    <h1>"Almost there"</h1>
    <p>"The manager hasn't assigned you to an apartment yet."</p>
    <form on.submit={await Server.homes.claim_home(form)}>
      <Field label="Which apartment do you live in?" name="apartment" placeholder="302" required/>
      <button class="primary">"Tell the manager"</button>
    </form>
    if @claimed is some(some(apartment)) {
      <p class="alert success" role="status">"The manager can see that you live in {apartment}."</p>
    }
  </div>
}
