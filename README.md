# Sauce Batch Weigh-Out

A weighing guide for a halal sauce kitchen. It's a web page with no server, written in Stet.
