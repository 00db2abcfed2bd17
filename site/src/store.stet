// The kitchen as it's saved in this browser, and the matrix that follows from it.
import storage
import ./rules/kitchen { Kitchen }
import ./rules/matrix
import ./rules/sample

const first_kitchen: Kitchen = sample.sample_kitchen()

live saved = storage.slot("kitchen", first_kitchen)

pub live current = @saved.value
pub live dishes = matrix.rows_of(@current, :dish)
pub live is_first_visit = @saved.found is none
