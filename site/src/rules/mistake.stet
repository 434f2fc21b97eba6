// Why something that was typed is refused, in words for the engineer.
pub data Mistake { message: Text }
