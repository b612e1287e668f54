// The roles in the file of tokens. Each may do all that the ones below it may, and a laptop's is 0.
import server/verbs

pub const engineer_role = 1
pub const administrator_role = 2

pub type Engineer = verbs.HasRole<Text, engineer_role>
pub type Administrator = verbs.HasRole<Text, administrator_role>
