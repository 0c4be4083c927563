{"retractions": ["c3"]}
