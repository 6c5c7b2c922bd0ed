<?xml version="1.0" encoding="UTF-8"?>
<testsuite name="shop">
  <testcase classname="pages" name="home" time="2.4"/>
  <testcase classname="pages" name="search" time="1.25"/>
  <testcase classname="prices" name="coupons" time="0.3"/>
</testsuite>
