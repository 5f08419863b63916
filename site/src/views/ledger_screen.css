.link { display: block; text-align: start; }
