// The work order beside the square.
import icons { Icon }
import ./commands
import ./game
import ./score { Tally, star_scores, stars_for }
import ./sending { CopyLink }
import ./tires { Tires }

pub view WorkOrder() {
  <hgroup>
    <p class="eyebrow">
      if game.mode == :watching {
        "The foreman's ride"
      } else if game.job is :town(job) and job.is_scored() {
        "Work order {Int(job) + 1}"
      } else if game.job is :made(_) {
        "One of your jobs"
      } else {
        "Day off"
      }
    </p>
    <h2 class.long={game.job.title().char_count() > 16}>{game.job.title()}</h2>
  </hgroup>
  <p class="brief">{game.plan.brief}</p>
  if game.job.is_scored() { <Scoreboard tally={game.tally}/> }
  <Tires/>
  <footer>
    if game.job is :made(job) { <CopyLink job={job} class="copy-link"/> }
    if game.mode == :watching {
      <button class="primary" on.click={commands.run(:take_over)}>
        <Icon name={icons.bike}/>"My turn"
      </button>
    } else {
      <button on.click={commands.run(:watch)}><Icon name={icons.eye}/>"Show me"</button>
      <button class="primary" disabled={not game.has_moved} on.click={commands.run(:hand_in)}>
        <Icon name={icons.flag}/>"Finish"
      </button>
    }
  </footer>
}

pub view Scoreboard(tally: Tally) {
  <div class="scoreboard">
    <p class="score"><strong>{tally.score()}</strong><Stars count={stars_for(tally.score())}/></p>
    <div class="progress" aria-hidden="true">
      <div class="lost" style.width="{tally.coverage()}%"></div>
      <div class="kept" style.width="{tally.score()}%"></div>
      for least in star_scores { <i style.left="{least}%"></i> }
    </div>
    <dl>
      <dt>"Coverage " <small>"{tally.covered} of {tally.ordered} cells"</small></dt>
      <dd>"{tally.coverage()}%"</dd>
      <dt>"Stray marks " <small>{tally.stray.with_noun("cell", "cells")}</small></dt>
      <dd class.danger={tally.penalty() > 0}>
        if tally.penalty() > 0 { "−{tally.penalty()}" } else { "0" }
      </dd>
    </dl>
  </div>
}

pub view Stars(count: Int) {
  <span class="stars" role="img" aria-label={count.with_noun("star", "stars")}>
    for star in 0..star_scores.size { <span class.earned={star < count}>"★"</span> }
  </span>
}
