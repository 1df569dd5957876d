<svg xmlns="http://www.w3.org/2000/svg" viewBox="-16 -16 32 32"><polygon points="16,0 8,14 -8,14 -16,0 -8,-14 8,-14" fill="#f2b93b"/><circle r="5" fill="#0b1023"/></svg>
