// The streamer's later request wins, even if an earlier one finishes after it.
import tasks
import server/scenarios { Reply, set_disk_fault, wait }
import /src/main { crash_and_restart, with_server }
import ./support/bodies { area, camera, desktop_with, mark }
import ./support/replies { answer_of }
import ./support/studio { Studio, draft_studio, open_studio }

with scenarios

// Releases the draft with a source that no layer shows, at revision 9.
fn Studio.release_with_cam(self) -> Text {
  expect @ann.draft("sources/cam", camera).status() == 200
  @ann.release(9).text_at("release")
}

// A check takes no simulated time. So Bob marks that source while the disk is slow, and a restore
// of that release which `requests` sends is checked again two seconds later.
fn Studio.with_slow_restores<T: Owned>(self, requests: fn() -> T) -> T {
  spot = mark("spot", area(0, 0, @ann.get("draft").int_at("revision"), 1))
  set_disk_fault(:slow(2s))
  (replies, marked) = tasks.all(
    () => {
      wait(100ms)
      requests()
    },
    () => @bob.draft("sources/cam", desktop_with([spot], 640, 480)),
  )

  set_disk_fault(:ok)
  expect marked.status() == 200
  replies
}

fn Studio.slow_restore(self, with_cam: Str, meanwhile: fn()) -> Reply {
  @with_slow_restores(() => {
    (_, restored) = tasks.all(
      () => {
        wait(100ms)
        meanwhile()
      },
      () => @ann.restore(with_cam),
    )

    restored
  })
}

test "going off the air stops a restore that's being checked, even from off the air" {
  with_server(() => {
    studio = open_studio()
    Studio { ann, client, first, .. } = studio
    second = studio.release_with_cam()
    for _ in 0..2 {
      restored = studio.slow_restore(second, () => expect ann.withdraw().status() == 204)
      expect answer_of(restored) == "409 superseded"
      expect client.get("/broadcast").text_at("error") == "off_air"
      expect ann.history() == [second, first]
    }

    expect ann.release(11).status() == 201
  })
}

test "a slow restore doesn't replace a quick one that was sent after it" {
  with_server(() => {
    studio = open_studio()
    Studio { ann, first, .. } = studio
    restored = studio.slow_restore(studio.release_with_cam(), () => {
      expect ann.restore(first, `{"layouts":["brb"]}`).status() == 201
    })

    expect answer_of(restored) == "409 superseded"
    expect ann.get("release").json_at("layouts") == `["brb"]` and ann.history().size == 3
  })
}

test "a request that's refused or only repeated supersedes nothing" {
  with_server(() => {
    studio = open_studio()
    Studio { ann, bob, first, .. } = studio
    second = studio.release_with_cam()
    retrying = ann.keyed("k")
    expect retrying.withdraw().status() == 204
    restored = studio.slow_restore(second, () => {
      replies = tasks.map_index(4, i => match i {
        0 => bob.withdraw()
        1 => ann.release(7)
        2 => ann.restore(first, `{"layouts":[]}`)
        else => retrying.withdraw()
      })

      expect replies.map(reply => answer_of(reply))
        == ["403 streamer_only", "409 stale_revision", "422 no_layouts", "204"]
    })

    expect restored.status() == 201 and ann.get("release").body == restored.body
  })
}

test "a release, a restore and going off the air at the same time take turns" {
  with_server(() => {
    Studio { ann, first, .. } = open_studio()
    replies = simulate(only: [], () => tasks.map_index(3, i => match i {
      0 => ann.release(8, `,"layouts":["brb"]`)
      1 => ann.restore(first)
      else => ann.withdraw()
    }))

    aired = replies[..2].filter(reply => answer_of(reply) != "409 superseded")
    kept = aired.map(reply => reply.text_at("release")).sorted().reversed() + [first]
    is_live = ann.get("release").status() == 200
    expect replies[2].status() == 204 and not (is_live and aired.is_empty())
    expect ann.history() == [if is_live { "{kept[0]}*" } else { copy kept[0] }] + kept[1..]
  })
}

test "going off the air before a restart doesn't supersede a release after it" {
  with_server(() => {
    (ann, _) = draft_studio()
    for _ in 0..3 { expect ann.withdraw().status() == 204 }
    crash_and_restart()
    expect ann.release(8).status() == 201
  })
}

table Command   | takes_effect: Bool {
  slow_restore  | true
  quick_restore | true
  withdraw      | true
  bob_withdraws | false
  stale_release | false
}

type Commands = List<Command> where it.size <= 5

test "whichever finishes last, the last request to arrive decides what's on the air" (
  later: Commands,
) {
  set_time_limit(2m)
  with_server(() => {
    studio = open_studio()
    Studio { ann, bob, first, .. } = studio
    second = studio.release_with_cam()
    commands = [Command.slow_restore] + later
    replies = studio.with_slow_restores(() => tasks.map_index(commands.size, i => {
      wait(100ms * i)
      match commands[i] {
        :slow_restore => ann.restore(second)
        :quick_restore => ann.restore(first)
        :withdraw => ann.withdraw()
        :bob_withdraws => bob.withdraw()
        :stale_release => ann.release(7)
      }
    }))

    // Two slow restores may finish in either order.
    for i, command in commands {
      answer = answer_of(replies[i])
      expect match command {
        :slow_restore if commands[i + 1..].any(each => each is :quick_restore | :withdraw) =>
          answer == "409 superseded"
        :slow_restore if commands[i + 1..].has(:slow_restore) => answer is "201" | "409 superseded"
        :slow_restore | :quick_restore => answer == "201"
        :withdraw => answer == "204"
        :bob_withdraws => answer == "403 streamer_only"
        :stale_release => answer == "409 stale_revision"
      }
    }

    last = commands.find_last_where(command => command.takes_effect) else panic("the first does")
    if commands[last] is :withdraw {
      expect ann.get("release").status() == 404
    } else {
      expect ann.get("release").body == replies[last].body
    }

    expect ann.history().size == 2 + replies.count(reply => reply.status() == 201)
  })
}
