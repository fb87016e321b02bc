// Works out what a rule table's outcomes and explanations reveal about private inputs, and picks
// the most detailed explanation that still keeps them uncertain enough.

pub module

import ./core/alternatives
import ./core/choice
import ./core/conditions
import ./core/facts
import ./core/fields
import ./core/inputs
import ./core/knowledge
import ./core/ledger
import ./core/moves
import ./core/rules
import ./core/statements

pub type Field = fields.Field
pub type Privacy = fields.Privacy
pub type Fact = facts.Fact
pub type FactKind = facts.FactKind
pub type FactError = alternatives.FactError
pub type Schema = fields.Schema
pub type SchemaError = fields.SchemaError
pub type Input = inputs.Input
pub type InputError = inputs.InputError
pub type Condition = conditions.Condition
pub type Rule = rules.Rule
pub type Table = rules.Table
pub type TableError = rules.TableError
pub type Answer = choice.Answer
pub type Explanation = choice.Explanation
pub type Knowledge = knowledge.Knowledge
pub type Certainty = knowledge.Certainty
pub type FactStatus = knowledge.FactStatus
pub type Disclosure = knowledge.Disclosure
pub type DifferentPrivateFields = knowledge.DifferentPrivateFields
pub type UntrackedFact = knowledge.UntrackedFact
pub type Statement = statements.Statement
pub type StatementError = statements.StatementError
pub type MoveError = moves.MoveError
pub type Ledger = ledger.Ledger
