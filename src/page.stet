// A page of a book, which has been drawn and is ready to save.
pub data Page { number: Int, svg: Text }
