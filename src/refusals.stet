// Each way in which a request can be refused, in words that name the records at fault.
import error { Error }
import json
import server/http { Request, Response }
import ./equipment { Flaw }
import ./state { End }

// Turns a failure into a reply, such as {"error":"id_taken","message":"The id olt-1 is taken."}.
pub fn respond(request: Request, failure: Error) -> Response {
  (sentence, values) = failure.sentence() else return http.coded_errors(request, failure)
  var message = copy sentence
  for (name, value) in values { message = message.replace("\{{name}}", value) }
  http.json(
    failure.status,
    json.object().put("error", failure.code).put("message", message).finish(),
  )
}

// These are the library's words for an unknown name in a body.
pub fn unknown_name(name: Str) -> Error {
  error.with_field(error.bad_request("isn't a known field", code: "unknown_name"), name)
}

pub fn id_taken(id: Str) -> Error {
  error.with_sentence(error.conflict(code: "id_taken"), `The id {id} is taken.`, [("id", id)])
}

pub fn flawed_model(flaw: Flaw) -> Error {
  refusal = error.bad_request(code: "flawed_model")
  match flaw {
    :terminal_ports => error.with_sentence(refusal, `A terminal has exactly one port.`)
    :paths_not_passive => error.with_sentence(refusal, `Only a passive model has inner paths.`)
    :passive_budget => error.with_sentence(refusal, `Only a source or a terminal has a budget.`)
    :unknown_port(port) =>
      error.with_sentence(refusal, `A path names {port}, which isn't a port.`, [("port", port)])
    :port_reused(port) => error.with_sentence(
      refusal,
      `Light leaves by port {port}, so the paths may name it only once.`,
      [("port", port)],
    )
  }
}

pub fn unknown_model(id: Str) -> Error {
  error.with_sentence(error.new(422, code: "unknown_model"), `There's no model {id}.`, [("id", id)])
}

pub fn model_in_use() -> Error {
  error.conflict("Units of this model are installed.", code: "model_in_use")
}

pub fn role_in_use() -> Error {
  error.conflict("A model's role can't change while it has units.", code: "model_in_use")
}

pub fn port_in_use(end: End, strand: Str) -> Error {
  error.with_sentence(
    error.conflict(code: "port_in_use"),
    `Port {port} has to stay and accept {connector}, since it holds strand {strand} on unit {unit}.`,
    [("unit", end.unit), ("port", end.port), ("connector", end.connector), ("strand", strand)],
  )
}

pub fn path_in_use(unit: Str, from: Str, to: Str) -> Error {
  error.with_sentence(
    error.conflict(code: "path_in_use"),
    `The path from {from} to {to} has to stay, since both ports hold a strand on unit {unit}. To remove it anyway, add ?remove_paths=true.`,
    [("unit", unit), ("from", from), ("to", to)],
  )
}

pub fn unknown_unit(id: Str) -> Error {
  error.with_sentence(error.new(422, code: "unknown_unit"), `There's no unit {id}.`, [("id", id)])
}

pub fn unknown_strand(id: Str) -> Error {
  error.with_sentence(error.new(422, code: "unknown_strand"), `There's no strand {id}.`, [
    ("id", id),
  ])
}

pub fn unit_has_strands() -> Error {
  error.conflict("Strands are connected to this unit.", code: "unit_in_use")
}

pub fn unit_has_households() -> Error {
  error.conflict("This unit serves a household.", code: "unit_in_use")
}

pub fn not_a_terminal(id: Str) -> Error {
  error.with_sentence(error.new(422, code: "not_a_terminal"), `Unit {id} isn't a terminal.`, [
    ("id", id),
  ])
}

pub fn unknown_port(unit: Str, port: Str) -> Error {
  error.with_sentence(error.new(422, code: "unknown_port"), `Unit {unit} has no port {port}.`, [
    ("unit", unit),
    ("port", port),
  ])
}

pub fn wrong_connector(end: End) -> Error {
  error.with_sentence(
    error.new(422, code: "wrong_connector"),
    `Port {port} of unit {unit} doesn't accept {connector}.`,
    [("unit", end.unit), ("port", end.port), ("connector", end.connector)],
  )
}

pub fn port_taken(end: End, strand: Str) -> Error {
  error.with_sentence(
    error.conflict(code: "port_taken"),
    `Port {port} of unit {unit} already holds strand {strand}.`,
    [("unit", end.unit), ("port", end.port), ("strand", strand)],
  )
}

pub fn same_port() -> Error {
  error.new(422, "A strand's ends can't be in the same port.", code: "same_port")
}

pub fn swap_with_itself() -> Error {
  error.new(422, "A port can't be swapped with itself.", code: "same_port")
}

pub fn does_not_fit() -> Error {
  error.conflict("That model doesn't fit. The replacement check lists why.", code: "does_not_fit")
}
