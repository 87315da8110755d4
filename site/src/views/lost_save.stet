import ../evening

pub view LostSave() {
  <div class="alert warning">
    <p role="alert">"Your saved night couldn’t be loaded, so a new one has begun."</p>
    <button class="ghost small" on.click={evening.dismiss_lost_save()}>"Dismiss"</button>
  </div>
}
