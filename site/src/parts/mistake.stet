// What's wrong with what was typed in a form, in words for the person who typed it.
pub data Mistake { message: Text }
