// The usages that are waiting for this specialist.
import ../../src/review
import ./layout { Shell }
import ./usage_card { UsageCard }

view ReviewScreen() at "/review" in Shell {
  live queue = await Server.review.queue()
  live total = await Server.review.count()

  <title>"Review"</title>
  <header>
    <hgroup>
      <h1>"Review"</h1>
      <p>"What others have entered, oldest first. Your own usages go to another specialist."</p>
    </hgroup>
  </header>
  if @queue.is_empty() { <p class="empty">"Nothing is waiting for you."</p> }
  <div class="cards">
    for usage in @queue { <UsageCard usage={usage}/> }
  </div>
  if @total > @queue.size {
    <p class="muted">"{@total - @queue.size} more will follow these."</p>
  }
}
