// Carries out one connection's commands, and keeps what belongs to that connection alone.
part cut_off

import cores
import server/listener { Connection, EndReason }
import ./commands { Action, Event, Query, Reading, Setting, Source }
import ./distortion_check
import ./errors { ErrorQueue, Problem }
import ./hardware { Decibels, ReferenceLevel }
import ./hold { Hold, Statistic }
import ./holding
import ./instrument { Instrument }
import ./marker { Marker }
import ./peaks { Criteria, Direction }
import ./presence { Presence }
import ./scene { Scene }
import ./scpi { seconds_text, switch_text }
import ./state
import ./trace { Sweep, Trace }
import ./transfer { ByteOrder, Encoding, decibels_text }
import ./waiting

pub type Session {
  scene: Scene,
  errors: ErrorQueue = ErrorQueue(),
  presence: Presence = Presence(),
  standing: Standing = Standing {},
  encoding: Encoding = :ascii,
  byte_order: ByteOrder = :big_endian,
  fetched: Sweep? = none,       // the sweep behind the last trace that was sent
  fetched_hold: Sweep? = none,  // the first sweep of the last hold that was sent
  source: Source = :sweep,
  criteria: Criteria = Criteria {},
  marker: Marker = Marker.off(),
}

pub fn Session.new(scene: Scene) -> Session { Session { scene } }

pub fn Session.report(edit self, problem: Problem) { @errors.add(problem) }

pub fn Session.perform(edit self, edit connection: Connection, action: Action) {
  // The settings only change as a script asks.
  claim before Instrument.apply(_, change) {
    action == :change(change)
      or (action == :event(:marker_to_reference) and change is :reference_level(_))
  }

  claim before Instrument.reset(_) { action == :event(:reset) }

  // No command skips the check for a script that has gone.
  claim never uses state.change except [Session.change_instrument]

  // A search goes on until the script moves the marker itself, and it only steps as it's told to.
  claim is_marker_command(action) or @marker == old @marker
  claim before Marker.step(_, direction) { direction_of(action) == direction }
  claim if direction_of(action) is some(direction) and (old @marker).is_searching() {
    marker.has_stepped(old @marker, direction, @marker)
  }

  // However a step ends, a script never reads the same frequency after it as before it.
  claim if direction_of(action) is not none { marker.has_left(old @marker, @marker) }

  match action {
    :event(event) => @handle(edit connection, event)
    :change(change) => @change_instrument(edit connection, instrument => instrument.apply(change))
    :continuous(is_on) =>
      @change_instrument(edit connection, instrument => instrument.set_continuous(is_on))
    :encoding(encoding) => @encoding = encoding
    :byte_order(order) => @byte_order = order
    :source(source) => @source = source
    :marker(frequency) => @marker = Marker.at(frequency)
    :excursion(excursion) => @criteria.excursion = excursion
    :threshold(threshold) => @criteria.threshold = threshold
  }
}

spec fn is_marker_command(action: Action) -> Bool {
  action is :marker(_) | :event(:highest_point | :reset) or direction_of(action) is not none
}

spec fn direction_of(action: Action) -> Direction? {
  match action {
    :event(:next_peak) => :next_highest
    :event(:left_peak) => :left
    :event(:right_peak) => :right
    else => none
  }
}

fn Session.handle(edit self, edit connection: Connection, event: Event) {
  match event {
    :clear_errors => @errors = ErrorQueue()
    :reset => {
      @change_instrument(edit connection, instrument => instrument.reset())
      self = Session { scene: @scene, errors: @errors, presence: @presence, standing: @standing }
    }
    :wait => @finish_single_run(edit connection)
    :initiate => @change_instrument(edit connection, instrument => instrument.initiate())
    :abort => @change_instrument(edit connection, instrument => instrument.abort())
    :highest_point => {
      @marker = Marker.off()  // If there's no trace, the last search's answer mustn't be read.
      @marker = Marker.at_highest(@source_trace(edit connection), @criteria)
    }
    :next_peak => @step_marker(edit connection, :next_highest)
    :left_peak => @step_marker(edit connection, :left)
    :right_peak => @step_marker(edit connection, :right)
    :marker_to_reference => @set_reference_to_marker(edit connection)
  }
}

pub fn Session.answer(edit self, edit connection: Connection, query: Query) -> List<u8> {
  // No query changes the instrument or the marker, and that includes the distortion check.
  claim state.change never called
  claim @marker == old @marker

  {
    match query {
      :setting(setting) => @setting_text(setting).into_bytes()
      :reading(reading) => @take_reading(edit connection, reading)
    }
  } catch Problem(problem) {
    @report(problem)
    scpi.not_a_number.bytes
  }
}

fn Session.setting_text(self, setting: Setting) -> Text {
  instrument = state.current()
  setup = instrument.setup
  match setting {
    :center => "{setup.center}"
    :span => "{setup.span}"
    :start => "{setup.start()}"
    :stop => "{setup.stop()}"
    :points => "{setup.points}"
    :count => "{setup.count}"
    :reference_level => decibels_text(setup.reference_level)
    :filter => "{setup.filter().width}"
    :automatic_filter => switch_text(setup.is_automatic(:filter))
    :sweep_time => seconds_text(setup.sweep_time())
    :automatic_sweep_time => switch_text(setup.is_automatic(:sweep_time))
    :attenuation => "{setup.attenuation()}"
    :automatic_attenuation => switch_text(setup.is_automatic(:attenuation))
    :continuous => switch_text(instrument.is_continuous)
    :encoding => transfer.encoding_text(@encoding)
    :byte_order => scpi.short_form(@byte_order.pattern)
    :source => scpi.short_form(@source.pattern)
    :marker_frequency => transfer.hertz_text(@marker.x())
    :excursion => decibels_text(@criteria.excursion)
    :threshold => decibels_text(@criteria.threshold)
  }
}

fn Session.take_reading(edit self, edit connection: Connection, reading: Reading) -> List<u8> {
  text: Text = match reading {
    :identity => "Simulated,Swept Spectrum Analyzer,0,1.0"
    :next_error => @errors.next_reply()
    :uncalibrated => switch_text(state.current().setup.is_uncalibrated())
    :finished_sweeps => "{state.current().current_count()}"
    :operation_complete => {
      @finish_single_run(edit connection)
      "1"
    }
    :trace => return @fetch(edit connection)
    :preamble => transfer.preamble(@fetched else fail Problem.no_trace)
    :hold_maximum => return @fetch_hold(edit connection, :maximum)
    :hold_minimum => return @fetch_hold(edit connection, :minimum)
    :hold_average => return @fetch_hold(edit connection, :average)
    :hold_preamble => transfer.hold_preamble(@fetched_hold else fail Problem.no_trace)
    :marker_level => decibels_text(@marker_level(edit connection))
    :peaks => @list_peaks(edit connection)
    :distortion => @check_distortion(edit connection)
  }

  text.into_bytes()
}

fn Session.finish_single_run(edit self, edit connection: Connection) {
  if not state.current().is_continuous {
    _ = waiting.for_sweeps(edit @presence, edit connection, :full_count)
  }
}

fn Session.fetch(edit self, edit connection: Connection) -> List<u8> {
  // However the settings change meanwhile, the reply is all from one sweep that the instrument had
  // completed, and that's the sweep which the preamble will describe.
  claim if succeeds {
    @fetched is some(sweep)
      and Instrument.progress(_, :sweep) returned :complete(sweep)
      and result == transfer.encode(trace.record(@scene, sweep).levels, @encoding, @byte_order)
  } else {
    @fetched == old @fetched
  }

  claim @fetched_hold == old @fetched_hold

  newest = @newest_trace(edit connection)
  @fetched = newest.sweep
  transfer.encode(newest.levels, @encoding, @byte_order)
}

fn Session.fetch_hold(edit self, edit connection: Connection, statistic: Statistic) -> List<u8> {
  // The reply is all from one hold that the instrument had completed, and that's the hold which its
  // preamble will describe.
  claim if succeeds {
    @fetched_hold is some(first)
      and Instrument.progress(_, :full_count) returned :complete(first)
      and any sent: Hold {
        sent.first == first
          and result == transfer.encode(sent.trace(statistic).levels, @encoding, @byte_order)
      }
  } else {
    @fetched_hold == old @fetched_hold
  }

  claim @fetched == old @fetched

  held = holding.newest(edit @presence, edit connection, @scene)
  @fetched_hold = held.first
  transfer.encode(held.trace(statistic).levels, @encoding, @byte_order)
}

fn Session.step_marker(edit self, edit connection: Connection, direction: Direction) {
  if not @marker.is_searching() {
    var placed = replace(edit @marker, Marker.off())  // It stays off if no search can begin.
    placed.begin_search(@source_trace(edit connection), @criteria)
    @marker = placed
  }

  @marker.step(direction)
}

fn Session.marker_level(edit self, edit connection: Connection) -> Decibels {
  @marker.y(@source_trace(edit connection))
}

fn Session.set_reference_to_marker(edit self, edit connection: Connection) {
  // It makes one change, which is to the level that the marker has just read.
  claim before Instrument.apply(_, change) {
    change is :reference_level(level) and Session.marker_level returned level
  }

  claim if succeeds { Instrument.apply returned _ }

  // A refusal leaves the instrument alone, and only a level that's out of range is refused.
  claim if fails Problem(_) { state.change never called }
  claim if fails Problem(_) {
    every Session.marker_level returned level { level < -130 or level > 20 }
  }

  // Either way, the script keeps all that's its own.
  claim identical(self, Session { ..old self, presence: @presence, standing: @standing })

  level = ReferenceLevel.of(@marker_level(edit connection)) else fail Problem.out_of_range
  @change_instrument(edit connection, instrument => instrument.apply(:reference_level(level)))
}

fn Session.list_peaks(edit self, edit connection: Connection) -> Text {
  newest = @source_trace(edit connection)
  points = peaks.highest_first(newest.levels, @criteria)
  transfer.counted_list(points.map(point => transfer.point_text(newest, point)))
}

// The check's sweeps have their own copy of the settings, so there's no attenuation to put back if
// the script disconnects, and other scripts never see the raised one.
fn Session.check_distortion(edit self, edit connection: Connection) -> Text {
  claim state.change never called

  instrument = state.current()
  first = Sweep { setup: instrument.setup, started: instrument.now }
  second = distortion_check.second_sweep(first)
  waiting.until_time(edit @presence, edit connection, first.started + first.setup.sweep_time() * 2)

  shown = @record(first)
  findings = distortion_check.compare(shown, @record(second), @criteria)
  transfer.counted_list(findings.map(found => transfer.finding_text(shown, found)))
}

fn Session.source_trace(edit self, edit connection: Connection) -> Trace {
  statistic = @source.statistic else return @newest_trace(edit connection)
  holding.newest(edit @presence, edit connection, @scene).trace(statistic)
}

fn Session.newest_trace(edit self, edit connection: Connection) -> Trace {
  claim if succeeds {
    Instrument.progress(_, :sweep) returned :complete(result.sweep)
      and result == trace.record(@scene, result.sweep)
  }

  @record(waiting.for_sweeps(edit @presence, edit connection, :sweep) else fail Problem.no_trace)
}

// Other connections keep running while a large trace is worked out.
fn Session.record(self, sweep: Sweep) -> Trace {
  claim if succeeds {
    result.sweep == sweep and result == trace.record(@scene, sweep)
  }

  cores.compute(() => trace.record(@scene, sweep)) else fail EndReason.aborted
}
