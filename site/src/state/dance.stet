// The dance that's on the page.
import ../rules/score { Score }

pub var score = Score(:twelve)

pub live green = @score.green()
