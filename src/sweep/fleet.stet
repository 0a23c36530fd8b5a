// Starts the probes' processes, listens to them, and stops one that won't be measured.
part of sweep

// All of a sweep's probes. Each one's position in `launched` is its key among the children.
type Fleet { children: Children<Int>, launched: List<Launched> = [] }

fn start_probe(probe: Probe) -> exec.StartResult {
  options = exec.Start { input: :pipe, output: :pipe, error: :pipe, input_permit: exec.any_input() }
  program = settings.program("STET_EXE_DIR/probe") else panic("the runtime sets STET_EXE_DIR")
  (interval, wakeups) = (Int(probe.interval), Int(probe.wakeups))
  command: Command = if probe.is_baseline() {
    "{program} {interval} {wakeups} {Process.pid()}"
  } else {
    "{program} {interval} {wakeups}"
  }

  exec.start(command, options)
}

fn Fleet.launch(edit self, probe: Probe) {
  started = start_probe(probe)
  pid = if started is :started(child) { Exec.pid(child) } else { none }
  pipe = if started is :started(child) { Exec.stream(child, :output) } else { none }
  if not @children.add(@launched.size, started) { panic("each probe has its own key") }
  @launched.push(Launched { probe, pid, pipe })

  // Children takes one more descriptor for a child at its next wait. If later probes had used
  // them up, it would poll for that child all through the sleeps.
  if pid is not none { @listen(0s) }
}

spec fn only_news_differs(earlier: [Launched], later: [Launched]) -> Bool {
  earlier.size == later.size and every at in 0..later.size {
    later[at].probe == earlier[at].probe
      and later[at].pid == earlier[at].pid
      and later[at].stage == earlier[at].stage
  }
}

// Waits up to this long for news from any probe, and notes it.
fn Fleet.listen(edit self, patience: Duration) {
  claim only_news_differs(old @launched, @launched)

  tasks.limit_waits(patience, () => @children.wait())
  _ = @note_news()
}

fn Fleet.note_news(edit self) -> Bool {
  claim only_news_differs(old @launched, @launched)

  var has_news = false
  while @children.next() is some(event) {
    has_news = true
    match take event {
      :output(key, bytes) => @launched[key].hear(bytes)
      :error(key, bytes) => @launched[key].errors.append(bytes)
      :exited(key, ended) => @launched[key].status = ended.status
      :writable(_) => {}
    }
  }

  has_news
}

fn Fleet.refuse(edit self, key: Int, pid: Int, reason: Text) {
  claim @launched[key].stage is :refused(_)

  probe = @launched[key].probe
  logging.warn("a probe won't be measured", [
    ("probe", "{probe.number}"),
    ("pid", "{pid}"),
    ("slack_ns", "{probe.slack}"),
    ("reason", "{reason}"),
  ])
  @launched[key].begin(:refused(reason))
  @children.stop(key)
}
