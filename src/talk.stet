// Handles one connection: it reads each request whole, and only then works out the reply.
import net
import tasks
import server/listener
import ./catalog { Catalog, IngredientId }
import ./formulas { Formula }
import ./frames { Frame }
import ./recipes { ResolvedRecipe, IngredientLine, Recipe }
import ./replies
import ./requests { Query }
import ./search
import ./totals { Total }

pub const options: listener.Options = listener.Options {
  shutdown_timeout: 4s,
  files_per_connection: 0,
  memory_per_connection: 2 << 20,  // for a refusal of 255 nutrients by 255 lines
  limits: tasks.Limits { cpu: :per_slice(10s), memory: 16 << 20 },

  // Heavy requests already take turns, in `wait_for_turn`. The listener's queue would leave a new
  // client unread until those ahead of it had finished, however little it asks for.
  queues_new_callers: false,

  // The listener would drop any frame whose bytes 4 to 7 happen to be STUN's magic number. It's the
  // frame's marker that keeps out what a web page can send.
  http: true,
}

pub fn handle_connection(edit connection: listener.Connection, known: Catalog) {
  // What's sent is the answer to the request that was just read.
  claim before answer(facts, request) {
    identical(facts, known) and last frames.read returned some(request)
  }

  claim before listener.Connection.send(_, bytes) {
    last answer returned reply and bytes == frames.layout(reply)
  }

  // Each request gets one reply, before the next is read.
  claim before frames.read(_) {
    listener.Connection.send.calls.size == frames.read.calls.size
      and answer.calls.size == frames.read.calls.size
  }

  claim before listener.Connection.send(_, _) {
    listener.Connection.send.calls.size + 1 == frames.read.calls.size
      and answer.calls.size == frames.read.calls.size
  }

  claim never uses network except [frames.read, listener.Connection.send]

  // However many requests are in hand, a shutdown waits for at most one nutrient's total of each,
  // or for the flattening of its formula.
  claim before totals.total(_, _, _, _) {
    last wait_for_turn returned true
      and totals.total.calls.size + Formula.flatten.calls.size < wait_for_turn.calls.size
  }

  claim before Formula.flatten(_) {
    last wait_for_turn returned true
      and totals.total.calls.size + Formula.flatten.calls.size < wait_for_turn.calls.size
  }

  // No byte is lost between requests.
  claim before frames.read(reading) {
    reading.consumed == old connection.consumed
      or any frames.read(earlier) returned _ { earlier.consumed == reading.consumed }
  }

  // It only hangs up on another protocol, when a read or a write fails, or for a shutdown.
  claim if succeeds { last frames.read returned none }
  claim if fails reason {
    frames.read failed reason
      or listener.Connection.send failed reason
      or wait_for_turn returned false
  }

  loop {
    connection.mark_idle()  // A shutdown doesn't wait for a connection that is between requests.

    // Another protocol gets no reply, and nothing more is read from it.
    request = frames.read(edit connection) else return
    connection.send(answer(known, request).bytes())
  }
}

// The reply depends on nothing but the catalog and the request's bytes.
fn answer(known: Catalog, frame: Frame) -> Frame uses tasks {
  claim if requests.decode(frame) fails reason {
    succeeds and replies.is_rejection(result, reason, [])
  }

  claim if requests.decode(frame) returns :lookup(id) {
    succeeds and answers_lookup(result, known, id)
  }

  claim if succeeds and requests.decode(frame) returns :total(lines, query) {
    answers_lines(result, known, lines, query)
  }

  claim if succeeds and requests.decode(frame) returns :formula_total(formula, query) {
    answers_formula(result, known, formula, query)
  }

  // Only a shutdown leaves a request with no answer.
  claim if fails { wait_for_turn returned false }

  request = requests.decode(frame) catch reason { return replies.rejected(reason) }
  match request {
    :lookup(id) => {
      found = known.ingredients.get(id) else return replies.rejected(:no_such_ingredient, [id])
      replies.ingredient(id, found, known.nutrients)
    }
    :total(lines, query) => answer_recipe(replies.recipe_kind, known, Recipe(lines), query)
    :search(skip, text) => replies.matches(search.find(known, text, skip))
    :formula_total(formula, query) => {
      // Flattening can take as long as one nutrient's total.
      if not wait_for_turn() { fail listener.EndReason.draining }
      answer_recipe(replies.formula_kind, known, formula.flatten(), query)
    }
  }
}

fn answer_recipe(kind: u8, known: Catalog, recipe: Recipe, query: Query) -> Frame uses tasks {
  claim if succeeds { answers_recipe(result, kind, known, recipe, query) }

  resolved = recipes.resolve(known, recipe) catch missing {
    return replies.rejected(:no_such_ingredient, missing.ids)
  }

  replies.recipe_totals(kind, query, known, total_nutrients(resolved, query))
}

fn total_nutrients(recipe: ResolvedRecipe, query: Query) -> List<Total> uses tasks {
  claim if succeeds { are_totals_of(result, recipe, query) }

  query.wanted.map(wanted => {
    // The hardest request takes half a second, and there may be thousands in hand.
    if not wait_for_turn() { fail listener.EndReason.draining }
    recipe.total(wanted.nutrient, wanted.unit, query.basis)
  })
}

// Lets other clients run, and returns false once a shutdown is out of time. Claims can't name
// `tasks.yield_now` itself.
fn wait_for_turn() -> Bool uses tasks { tasks.yield_now() }

// The listener calls this whenever a connection ends, unless handle_connection returned normally.
pub fn send_goodbye(socket: net.Conn, reason: listener.EndReason) {
  match reason {
    :full => _ = Net.write(socket, replies.rejected(:busy).bytes())
    :too_long => _ = Net.write(socket, replies.rejected(:too_long).bytes())
    :draining | :idle | :stopped(_) | :closed | :aborted => {}
  }
}

// ## The rules that the claims state

spec fn answers_lookup(reply: Frame, known: Catalog, id: IngredientId) -> Bool {
  found =
    known.ingredients.get(id) else return replies.is_rejection(reply, :no_such_ingredient, [id])
  replies.is_lookup_reply(reply, id, found, known.nutrients)
}

spec fn answers_lines(reply: Frame, known: Catalog, lines: [IngredientLine], query: Query) -> Bool {
  any recipe: Recipe {
    recipes.is_unscaled(recipe, lines) and answers_recipe(reply, 0x82, known, recipe, query)
  }
}

spec fn answers_formula(reply: Frame, known: Catalog, formula: Formula, query: Query) -> Bool {
  any recipe: Recipe {
    formulas.is_flattened(recipe, formula) and answers_recipe(reply, 0x84, known, recipe, query)
  }
}

spec fn answers_recipe(
  reply: Frame,
  kind: u8,
  known: Catalog,
  recipe: Recipe,
  query: Query,
) -> Bool {
  if recipe.lines.any(line => not known.ingredients.has(line.id)) {
    return any ids: List<IngredientId> {
      recipes.are_the_missing(ids, recipe.lines, known)
        and replies.is_rejection(reply, :no_such_ingredient, ids)
    }
  }

  any resolved: ResolvedRecipe {
    recipes.is_resolved(resolved, recipe, known) and any results: List<Total> {
      are_totals_of(results, resolved, query)
        and replies.is_totals_reply(reply, kind, query, known, results)
    }
  }
}

// There's one result for each nutrient that was asked for, in its unit and on the request's basis.
spec fn are_totals_of(results: [Total], recipe: ResolvedRecipe, query: Query) -> Bool {
  results.size == query.wanted.size and every at, wanted in query.wanted {
    recipes.is_total_of(results[at], recipe, wanted.nutrient, wanted.unit, query.basis)
  }
}
