// A study's questions. They never change, so an answer can be stored as the position of its choice.
import json { Json }
import sql { Row }

const max_questions = 50
const max_choices = 20

// A key names its question in answers and in paths.
type Key = Text
  where 1 <= it.size <= 40 and it.bytes.all(b => b is 'a'..='z' | '0'..='9' | '_'),
    "must be 1 to 40 lower-case letters, digits and underscores"

type Prompt = Text where not it.is_blank() and it.char_count() <= 500
type Label = Text where not it.is_blank() and it.char_count() <= 100

type Choices = List<Label>
  where 2 <= it.size <= max_choices and Set.of(it).size == it.size,
    "must be 2 to 20 different choices"

pub data Question is Json, Row { key: Key, prompt: Prompt, choices: Choices }

pub fn Question.labels(self) -> List<Text> { @choices.map(label => Text(label)) }

pub type Questions = List<Question>
  where 1 <= it.size <= max_questions and has_distinct_keys(it),
    "must be 1 to 50 questions with different keys"

fn has_distinct_keys(questions: [Question]) -> Bool {
  Set.of(questions.map(question => copy question.key)).size == questions.size
}

// The label of the choice that was made, by its question's key. A skipped question is left out.
pub type WordedAnswers = Map<Text, Text>

// For each question in order, the position of the choice that was made, or none if it was skipped.
pub type Answers = List<Size?>

// How many of the audience someone knows. Every study may ask this, and it's treated as an answer.
pub type NetworkSize = Int where 0 <= it <= 10_000

pub type BadAnswer = unknown_question | unknown_choice(Text)

pub fn read_answers(questions: [Question], worded: WordedAnswers) -> Answers {
  // No answer is made up, or saved as another choice or under another question.
  claim if succeeds {
    result.size == questions.size and every at in 0..questions.size {
      if result[at] is some(choice) {
        choice < questions[at].choices.size
          and worded.get(questions[at].key) == some(questions[at].choices[choice])
      }
    }
  }

  // Nor is one dropped.
  claim if succeeds {
    every key, _ in worded {
      any at in 0..questions.size { questions[at].key == key and result[at] is not none }
    }
  }

  var answers = List<Size?>.filled(questions.size, none)
  for key, label in worded {
    at = questions.find_where(question => question.key == key) else fail BadAnswer.unknown_question
    answers[at] = questions[at].choices.find_where(choice => choice == label)
      else fail BadAnswer.unknown_choice(key)
  }

  answers
}

pub fn word_answers(questions: [Question], answers: Answers) -> WordedAnswers {
  var worded = WordedAnswers()
  for at, question in questions {
    if answers[at] is some(choice) { worded[question.key] = question.choices[choice] }
  }

  worded
}
