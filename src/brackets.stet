// Reads the << and >> that AOL puts around a quotation.
