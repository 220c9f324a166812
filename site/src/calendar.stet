// The five days, with a mark for each errand.
import ./game
import ./timetable { Day, day_of, errands, hour_of }

pub view Calendar() {
  live left = errands - game.played.asked.size

  <div class="calendar">
    <p>
      <b class="now">"{day_of(game.errand).title} {hour_of(game.errand).name}"</b>
      <span class="left">"{@left.with_noun("errand", "errands")} left"</span>
    </p>
    <ol aria-hidden="true">
      for day in Day.all {
        <li>
          for errand in 0..errands {
            if day_of(errand) != day { continue }
            <i
              class.spent={errand < game.played.asked.size}
              class.current={errand == game.errand}
            ></i>
          }
        </li>
      }
    </ol>
  </div>
}
