// An exercise with its secrets filled in, from which any order can be cut.
import ./cutting { Limits, Paragraph }

// `paragraphs` is in the order of their letters.
pub data Answers { paragraphs: List<Paragraph>, limits: Limits }

pub fn Answers.story(self, order: [Size]) -> List<Paragraph> {
  claim result.size == order.size
  claim every i, place in order { @paragraphs.get(place) == result[i] }

  order.map(place => @paragraphs[place])
}
